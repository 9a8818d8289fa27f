<!doctype html>
<html lang="en">
<head>
  <meta charset="utf-8">
  <meta name="viewport" content="width=device-width, initial-scale=1">
  <meta name="description" content="A newspaper picture of a salt caravan that you can play.">
  <title>Setting Down the Salt</title>
  %SCRIPTS%
  %STYLES%
</head>
<body></body>
</html>
