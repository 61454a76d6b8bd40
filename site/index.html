<!doctype html>
<html lang="en">
<head>
  <meta charset="utf-8">
  <meta name="viewport" content="width=device-width, initial-scale=1">
  <title>The Twitching Wire</title>
  <meta name="description" content="Grow an early electrical laboratory by choosing which discoveries to sell, keep secret or publish.">
  %SCRIPTS%
  %STYLES%
</head>
<body></body>
</html>
