<!doctype html>
<html lang="en">
<head>
  <meta charset="utf-8">
  <meta name="viewport" content="width=device-width, initial-scale=1">
  <title>Why This CSV Breaks</title>
  <meta name="description" content="Works out how a delimited file is written, and finds the character where its rows first go wrong.">
  %SCRIPTS%
  %STYLES%
</head>
<body></body>
</html>
