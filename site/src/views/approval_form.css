.approval { margin-top: 0.5rem; padding: 0.9rem }
