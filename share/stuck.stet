// What the page, the server's refusals and the hosts' mail all say of a round that can't go on.
pub const stuck_message =
  "Every prompt in the running has been flagged, so a host has to call the round off."
