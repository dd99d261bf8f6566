<!doctype html>
<html lang="en">
<head>
  <meta charset="utf-8">
  <meta name="viewport" content="width=device-width, initial-scale=1">
  <meta name="description" content="Lean an electric arc as it climbs two wandering wires, and keep the photograph.">
  <title>The Climbing Spark</title>
  %SCRIPTS%
  %STYLES%
</head>
<body></body>
</html>
