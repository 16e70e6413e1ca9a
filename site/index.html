<!doctype html>
<html lang="en">
<head>
  <meta charset="utf-8">
  <meta name="viewport" content="width=device-width, initial-scale=1">
  <meta name="description" content="Breathe damp and dry air over stork's-bill seeds, and watch them screw themselves into the soil.">
  <title>Seeds That Wind Themselves</title>
  %SCRIPTS%
  %STYLES%
</head>
<body></body>
</html>
