<!doctype html>
<html lang="en">
<head>
  <meta charset="utf-8">
  <meta name="viewport" content="width=device-width, initial-scale=1">
  <title>What Is This Charge</title>
  <meta name="description" content="Explain an unfamiliar card charge, or draft a dispute.">
  %SCRIPTS%
  %STYLES%
</head>
<body></body>
</html>
