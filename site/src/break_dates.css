time { white-space: nowrap }
