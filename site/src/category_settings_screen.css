.wide-form { max-width: none }
.retirement { flex-wrap: nowrap; justify-content: space-between }
.retirement p { margin: 0 }
.retirement button { flex: none }
