<!doctype html>
<html lang="en-GB">
<head>
  <meta charset="utf-8">
  <meta name="viewport" content="width=device-width, initial-scale=1">
  <title>Who Was in the Room</title>
  <meta name="description" content="Share out draft minutes for checking, among the councillors who heard each item.">
  <link rel="icon" href="/ribbon.svg">
  %SCRIPTS%
  %STYLES%
</head>
<body></body>
</html>
