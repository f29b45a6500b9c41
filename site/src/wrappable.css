.group { white-space: nowrap }
