.badge { white-space: normal }
