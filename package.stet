stet 56 sha384:658c0ceddce032c2ec93ad0d6c2df790ca35b82e3f3ce2910de0543e517042ed50e513aa28f6096ac7d51be6bb79e9c1

// The sites that the page may load from or send to. It checks each address against this as it runs (stet doc NEEDS, Pages).
limits site
  may connect to self

  // The page learns of the hidden web only through Secret.disclose, and only for the saved study.
  only site/src/rules/secret may use site/src/rules/square.Square.hidden_web
  only site/src/game may use site/src/rules/secret.stet

  // No view can get help without the study being marked as having taken it.
  only site/src/help may use site/src/rules/hint.stet, site/src/rules/suggestion.stet

  // No view can change what "Undo" takes back.
  only site/src/game, site/src/saving may use site/src/undoing.stet

ui site/
