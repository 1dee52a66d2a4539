<!doctype html>
<html lang="en">
<head>
  <meta charset="utf-8">
  <meta name="viewport" content="width=device-width, initial-scale=1">
  <!-- Or an iPhone would make its own link of a number that mustn't be called. -->
  <meta name="format-detection" content="telephone=no">
  <title>Two Ways to Ask</title>
  %SCRIPTS%
  %STYLES%
</head>
<body></body>
</html>
