<!doctype html>
<html lang="en">
<head>
  <meta charset="utf-8">
  <meta name="viewport" content="width=device-width, initial-scale=1">
  <title>Calling the Next Bid</title>
  <meta name="description" content="A drill for home auctioneers. Keep the price, the step and the bidder as a crowd throws bids at you.">
  <link rel="icon" href="/icon.svg">
  %SCRIPTS%
  %STYLES%
</head>
<body></body>
</html>
