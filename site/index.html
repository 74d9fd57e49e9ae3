<!doctype html>
<html lang="en">
<head>
  <meta charset="utf-8">
  <meta name="viewport" content="width=device-width, initial-scale=1">
  <title>The Hand Goes Back</title>
  <meta name="description" content="Crawl a robot's hand across a factory, with one key for each finger.">
  %SCRIPTS%
  %STYLES%
</head>
<body></body>
</html>
