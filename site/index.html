<!doctype html>
<html lang="en">
<head>
  <meta charset="utf-8">
  <meta name="viewport" content="width=device-width, initial-scale=1">
  <title>Measurements Rewritten in Place</title>
  <meta name="description" content="Converts the feet and ounces in product descriptions to metric, rounding limits safely and sparing trade sizes.">
  %SCRIPTS%
  %STYLES%
</head>
<body></body>
</html>
