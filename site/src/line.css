.people { padding: 0 }
.people li { margin: 0; padding-block: .8rem; border-top: 1px solid var(--border); overflow-wrap: anywhere }
.people li:last-child { padding-bottom: 0 }
.details { font-size: .875rem }
.note { margin-top: .4rem }
