.new-line { padding: 1rem 1.25rem }
.reword { gap: .5rem }
