<!doctype html>
<html lang="en">
<head>
  <meta charset="utf-8">
  <meta name="viewport" content="width=device-width, initial-scale=1">
  <title>The Band Downstairs</title>
  <meta name="description" content="Five musicians are playing one tune in a dark apartment building. Find them by ear.">
  %SCRIPTS%
  %STYLES%
</head>
<body></body>
</html>
