@import "stet/look";

@palette { color: #e8b45a }

body { margin: 0; background: #07060f }

main { position: fixed; inset: 0; overflow: hidden }

#stage { position: absolute; inset: 0; width: 100%; height: 100%; touch-action: none }
