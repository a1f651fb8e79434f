<!doctype html>
<html lang="en">
<head>
  <meta charset="utf-8">
  <meta name="viewport" content="width=device-width, initial-scale=1">
  <title>Lines Across the Courtyard</title>
  <meta name="description" content="Dry a whole building’s laundry on looping pulley lines, with too few clothespins.">
  <link rel="icon" href="/sock.svg">
  %SCRIPTS%
  %STYLES%
</head>
<body></body>
</html>
