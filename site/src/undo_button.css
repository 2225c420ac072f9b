.stand-in { position: fixed; width: 44px; height: 44px; translate: -50% -50%; user-select: none; touch-action: manipulation; }
