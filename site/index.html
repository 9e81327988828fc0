<!doctype html>
<html lang="en">
<head>
  <meta charset="utf-8">
  <meta name="viewport" content="width=device-width, initial-scale=1">
  <meta name="description" content="Herd a thousand dust motes through hoops, on the warm air from a sunbathing cat.">
  <title>The Great Dust Circus</title>
  %SCRIPTS%
  %STYLES%
</head>
<body></body>
</html>
