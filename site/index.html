<!doctype html>
<html lang="en">
<head>
  <meta charset="utf-8">
  <meta name="viewport" content="width=device-width, initial-scale=1">
  <title>Two Creatures, One Edge</title>
  <meta name="description" content="Draw a pair of creatures that interlock across the page, and save them as a poster or as cutting templates.">
  %SCRIPTS%
  %STYLES%
</head>
<body></body>
</html>
