.buttons { --gap: 4px }
.example { display: grid; padding-block: 4px; text-align: start }
.example b { font-weight: 600 }
textarea { height: 14rem; font-family: var(--font-data); white-space: pre; field-sizing: fixed }
