<!doctype html>
<html lang="en">
<head>
  <meta charset="utf-8">
  <meta name="viewport" content="width=device-width, initial-scale=1">
  <title>Tuning Strip Maker</title>
  <meta name="description" content="Design and print a true-size strip that stands behind a piano’s keys, with your tuning order, checks and beat rates.">
  %SCRIPTS%
  %STYLES%
</head>
<body></body>
</html>
