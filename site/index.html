<!doctype html>
<html lang="en">
<head>
  <meta charset="utf-8">
  <meta name="viewport" content="width=device-width, initial-scale=1">
  <title>Seven Bridges in Flood</title>
  <meta name="description" content="Set piers in a sandy river, and watch floods dig around their feet.">
  %SCRIPTS%
  %STYLES%
</head>
<body></body>
</html>
