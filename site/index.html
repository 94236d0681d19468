<!doctype html>
<html lang="en">
<head>
  <meta charset="utf-8">
  <meta name="viewport" content="width=device-width, initial-scale=1">
  <title>One Family’s Winning Tickets</title>
  <meta name="description" content="A crossword of digits, in which every entry is one relative’s winning raffle ticket.">
  %SCRIPTS%
  %STYLES%
</head>
<body></body>
</html>
