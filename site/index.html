<!doctype html>
<html lang="en">
<head>
  <meta charset="utf-8">
  <meta name="viewport" content="width=device-width, initial-scale=1">
  <title>A Slice of Stone</title>
  <meta name="description" content="Turn a paper-thin slice of rock under polarized light, name its grains, and work out the order in which they grew.">
  %SCRIPTS%
  %STYLES%
</head>
<body></body>
</html>
