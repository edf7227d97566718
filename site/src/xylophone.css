/* At 300 px each bar's reach is 24 px, so on a narrow phone it spreads into the card's padding. */
.xylophone { display: block; justify-self: center; width: max(100%, 300px); overflow: visible }

.stem { stroke: #453225; stroke-width: 9; stroke-linecap: round }

.key { cursor: pointer; outline: none }
.key rect { fill: #a9784c; transition: fill 0.45s ease-out }
.key.low rect { fill: var(--gold) }
.key.is-struck rect { fill: white; transition: none }
.reach { fill: transparent }
.key:focus-visible rect { stroke: white; stroke-width: 3 }
.key text { fill: var(--night); font-size: 13px }
.binding { stroke: var(--cream); stroke-width: 3.5 }

.bracket { fill: none; stroke: var(--gold); opacity: 0.6 }
.caption { fill: var(--gold); font-size: 12px; font-weight: 400 }
.caption.mark { fill: var(--cream) }

.mallet { pointer-events: none; transition: translate 0.09s ease-out }
.mallet.is-down { transition-duration: 0.02s }
.mallet line { stroke: var(--player); stroke-width: 3.5; stroke-linecap: round }
.mallet circle { fill: var(--player); stroke: var(--night); stroke-width: 2 }
