stet 56 sha384:658c0ceddce032c2ec93ad0d6c2df790ca35b82e3f3ce2910de0543e517042ed50e513aa28f6096ac7d51be6bb79e9c1

// The sites that the page may load from or send to. It checks each address against this as it runs (stet doc NEEDS, Pages).
limits site
  may connect to self

  // A deck has every hidden tempo, so no view may deal one for itself.
  only site/src/dj, site/src/library, site/src/session may use site/src/deck.deal

  // A friend's tape arrives only by a link.
  only site/src/link_opener may use site/src/friends.receive

  // A sealed tape's moves and label are read only to save it.
  only site/src/saving/friend_ledger may use site/src/inbox.Inbox.label, site/src/inbox.Inbox.takes

ui site/
