<!doctype html>
<html lang="en">
<head>
  <meta charset="utf-8">
  <meta name="viewport" content="width=device-width, initial-scale=1">
  <meta name="description" content="Compare bed sheets for a laundry, allowing for the ones that go missing.">
  <link rel="icon" href="/icon.svg">
  <title>Which Sheet to Buy</title>
  %SCRIPTS%
  %STYLES%
</head>
<body></body>
</html>
