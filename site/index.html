<!doctype html>
<html lang="en">
<head>
  <meta charset="utf-8">
  <meta name="viewport" content="width=device-width, initial-scale=1">
  <title>Children on the Moving Walkway</title>
  <meta name="description" content="Write a phrase onto an airport walkway, and let children bend, freeze and reverse it with their feet.">
  %SCRIPTS%
  %STYLES%
</head>
<body></body>
</html>
