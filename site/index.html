<!doctype html>
<html lang="en">
<head>
  <meta charset="utf-8">
  <meta name="viewport" content="width=device-width, initial-scale=1">
  <title>The Eel’s Party Lights</title>
  <meta name="description" content="Bend an electric eel through a tank of drifting bulbs, and see where its current goes.">
  <meta name="theme-color" content="#120f2b">
  %SCRIPTS%
  %STYLES%
</head>
<body></body>
</html>
