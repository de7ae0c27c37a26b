<!doctype html>
<html lang="en">
<head>
  <meta charset="utf-8">
  <meta name="viewport" content="width=device-width, initial-scale=1">
  <title>Islands Under Strange Stars</title>
  <meta name="description" content="Learn an invented night sky from a small boat, and find islands by its rising stars.">
  %SCRIPTS%
  %STYLES%
</head>
<body></body>
</html>
