article { --gap: 0.4rem }
.note { white-space: pre-wrap; overflow-wrap: anywhere }
