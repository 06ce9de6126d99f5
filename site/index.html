<!doctype html>
<html lang="en">
<head>
  <meta charset="utf-8">
  <meta name="viewport" content="width=device-width, initial-scale=1">
  <title>Position Reference Disagreement Viewer</title>
  <meta name="description" content="A ship’s satellite, acoustic and wire position readings on one timeline, showing which source froze, jumped or drifted, and when that can’t be decided.">
  %SCRIPTS%
  %STYLES%
</head>
<body></body>
</html>
