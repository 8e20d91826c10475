<!doctype html>
<html lang="en">
<head>
  <meta charset="utf-8">
  <meta name="viewport" content="width=device-width, initial-scale=1">
  <title>Cooperative Signing Mandate</title>
  <meta name="description" content="A bank form that turns a cooperative's signing instructions into the groups of people who can sign.">
  %SCRIPTS%
  %STYLES%
</head>
<body></body>
</html>
