.verdict { display: grid; gap: 0.25rem }
.verdict .alert, .verdict .list { margin-block: 0 }
.verdict small { white-space: normal }
.alternatives { --gap: 0.375rem }
.alternatives > span { flex-basis: 100% }
