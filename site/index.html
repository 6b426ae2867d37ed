<!doctype html>
<html lang="en">
<head>
  <meta charset="utf-8">
  <meta name="viewport" content="width=device-width, initial-scale=1">
  <title>What's a Pineapple Worth?</title>
  <meta name="description" content="A haggling puzzle at a floating market. Work out what each trader wants from nothing but yes and no.">
  <link rel="icon" href="icon.svg">
  %SCRIPTS%
  %STYLES%
</head>
<body></body>
</html>
