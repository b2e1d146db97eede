<!doctype html>
<html lang="en">
<head>
  <meta charset="utf-8">
  <meta name="viewport" content="width=device-width, initial-scale=1">
  <title>Snap the Rubber Band</title>
  <meta name="description" content="Slide five pegs across a table, then let a rubber band snap around them to capture prizes.">
  <meta name="theme-color" content="#14211f">
  <link rel="icon" href="/icon.svg">
  %SCRIPTS%
  %STYLES%
</head>
<body></body>
</html>
