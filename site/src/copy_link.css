.by-hand { width: min(480px, 100% - 24px) }
.by-hand > button { justify-self: end }
textarea { width: 100%; word-break: break-all }
