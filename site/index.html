<!doctype html>
<html lang="en">
<head>
  <meta charset="utf-8">
  <meta name="viewport" content="width=device-width, initial-scale=1">
  <title>Why the Console Prints Garbage</title>
  <meta name="description" content="An interactive essay on serial lines. Stretch a receiver's clock, and watch the letters turn to nonsense.">
  %SCRIPTS%
  %STYLES%
</head>
<body></body>
</html>
