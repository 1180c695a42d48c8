<!doctype html>
<html lang="en">
<head>
  <meta charset="utf-8">
  <meta name="viewport" content="width=device-width, initial-scale=1">
  <title>Wax Lines into Bronze</title>
  <meta name="description" content="Draw an ornament in wax threads, and cast it in bronze as the casters of Benin City do.">
  %SCRIPTS%
  %STYLES%
</head>
<body></body>
</html>
