<!doctype html>
<html lang="en">
<head>
  <meta charset="utf-8">
  <meta name="viewport" content="width=device-width, initial-scale=1">
  <title>Wet Dogs, Clean Sheets</title>
  <meta name="description" content="Wash dogs in a laundry yard, where one shake can splash the next dog into shaking too.">
  %SCRIPTS%
  %STYLES%
</head>
<body></body>
</html>
