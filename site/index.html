<!doctype html>
<html lang="en">
<head>
  <meta charset="utf-8">
  <meta name="viewport" content="width=device-width, initial-scale=1">
  <title>Turnaround Guide</title>
  <link rel="icon" href="/icon.png">
  %SCRIPTS%
  %STYLES%
</head>
<body></body>
</html>
