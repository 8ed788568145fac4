.tally { display: grid; gap: 0.3rem }
div { display: grid; grid-template-columns: 1.9rem 1fr auto; align-items: center; gap: 0.6rem }

circle { fill: var(--ant) }
text { fill: var(--pane); font-size: 31px; font-weight: 700 }
