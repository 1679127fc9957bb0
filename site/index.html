<!doctype html>
<html lang="en">
<head>
  <meta charset="utf-8">
  <meta name="viewport" content="width=device-width, initial-scale=1">
  <title>Halcyon: a spacecraft protecting itself</title>
  <meta name="description" content="Inject faults into a space probe, and watch one automatic rescue set off the next.">
  %SCRIPTS%
  %STYLES%
</head>
<body></body>
</html>
