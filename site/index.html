<!doctype html>
<html lang="en">
<head>
  <meta charset="utf-8">
  <meta name="viewport" content="width=device-width, initial-scale=1">
  <title>Charge Sheet</title>
  <meta name="description" content="Write how each building expense is shared, and get a bill for every flat, exact to the paisa.">
  %SCRIPTS%
  %STYLES%
</head>
<body></body>
</html>
