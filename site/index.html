<!doctype html>
<html lang="en">
<head>
  <meta charset="utf-8">
  <meta name="viewport" content="width=device-width, initial-scale=1">
  <title>Equations Line by Line</title>
  <meta name="description" content="Watch a linear equation or inequality being solved one move at a time, write the next line yourself, or have your homework checked.">
  %SCRIPTS%
  %STYLES%
</head>
<body></body>
</html>
