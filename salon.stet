// Offers a salon's canceled time to waiting clients.
