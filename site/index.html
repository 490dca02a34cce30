<!doctype html>
<html lang="en">
<head>
  <meta charset="utf-8">
  <meta name="viewport" content="width=device-width, initial-scale=1">
  <title>The Longest Ears in Town</title>
  <meta name="description" content="Breed show rabbits with an unreliable tape measure.">
  %SCRIPTS%
  %STYLES%
</head>
<body></body>
</html>
