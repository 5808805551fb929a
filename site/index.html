<!doctype html>
<html lang="en">
<head>
  <meta charset="utf-8">
  <meta name="viewport" content="width=device-width, initial-scale=1">
  <meta name="description" content="Paint a stepped-wedge trial, and see its power and where its information comes from.">
  <title>Staggered Trial Designer</title>
  %SCRIPTS%
  %STYLES%
</head>
<body></body>
</html>
