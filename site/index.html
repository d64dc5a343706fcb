<!doctype html>
<html lang="en">
<head>
  <meta charset="utf-8">
  <meta name="viewport" content="width=device-width, initial-scale=1">
  <title>The Growing Flourish</title>
  <meta name="description" content="Chain tapering pen strokes into a flourish that circles every ink spot and finishes at the seal.">
  <link rel="icon" href="icon.svg">
  %SCRIPTS%
  %STYLES%
</head>
<body></body>
</html>
