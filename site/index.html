<!doctype html>
<html lang="en">
<head>
  <meta charset="utf-8">
  <meta name="viewport" content="width=device-width, initial-scale=1">
  <meta name="description" content="A logic puzzle. Work out which squares of a living lattice hold a diagonal ant, and then shake the bridge.">
  <title>Bracing the Ant Bridge</title>
  <link rel="icon" href="icon.svg" type="image/svg+xml">
  %SCRIPTS%
  %STYLES%
</head>
<body></body>
</html>
