.severity { padding-block: .4rem }
