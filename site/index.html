<!doctype html>
<html lang="en">
<head>
  <meta charset="utf-8">
  <meta name="viewport" content="width=device-width, initial-scale=1">
  <title>Powder Scan to Peaks</title>
  <meta name="description" content="Turn a noisy X-ray powder scan into a table of peaks and crystal spacings, and see what each step takes away.">
  %SCRIPTS%
  %STYLES%
</head>
<body></body>
</html>
