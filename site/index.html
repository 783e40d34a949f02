<!doctype html>
<html lang="en">
<head>
  <meta charset="utf-8">
  <meta name="viewport" content="width=device-width, initial-scale=1">
  <title>An Atlas of New Heavens</title>
  <meta name="description" content="Scatter a sky from a seed, find ducks, eggs and ladles among its stars, and print it as an old celestial chart.">
  %SCRIPTS%
  %STYLES%
</head>
<body></body>
</html>
