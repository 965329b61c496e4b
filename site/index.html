<!doctype html>
<html lang="en">
<head>
  <meta charset="utf-8">
  <meta name="viewport" content="width=device-width, initial-scale=1">
  <title>Beach Library Reshelving Guide</title>
  <meta name="description" content="A move-by-move guide that puts a jumbled outdoor library back in order.">
  %SCRIPTS%
  %STYLES%
</head>
<body></body>
</html>
