<!doctype html>
<html lang="en">
<head>
  <meta charset="utf-8">
  <meta name="viewport" content="width=device-width, initial-scale=1">
  <title>Subway of Your Life</title>
  <meta name="description" content="Turn someone’s homes, jobs and hobbies into a subway map.">
  <link rel="icon" href="logo.svg">
  %SCRIPTS%
  %STYLES%
</head>
<body></body>
</html>
