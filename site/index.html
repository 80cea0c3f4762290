<!doctype html>
<html lang="en">
<head>
  <meta charset="utf-8">
  <meta name="viewport" content="width=device-width, initial-scale=1">
  <meta name="description" content="A word game about a nervous first date with a computer.">
  <meta name="theme-color" content="#22111d">
  <link rel="icon" href="/icon.svg">
  <title>Saying the Same Thing</title>
  %SCRIPTS%
  %STYLES%
</head>
<body></body>
</html>
