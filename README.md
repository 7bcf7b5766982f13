# Milling Chatter Map

Calculates the deepest chatter-free cut at each spindle speed, and picks the most productive
settings within a machine's power. [examples/aluminium.json](examples/aluminium.json) is a job.
