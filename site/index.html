<!doctype html>
<html lang="en">
<head>
  <meta charset="utf-8">
  <meta name="viewport" content="width=device-width, initial-scale=1">
  <title>Commuter Pass or Single Fares?</title>
  <meta name="description" content="Finds the cheapest run of rail passes, ride bundles and single fares for a part-time commuter in Japan.">
  <link rel="icon" href="/favicon.svg">
  %SCRIPTS%
  %STYLES%
</head>
<body></body>
</html>
