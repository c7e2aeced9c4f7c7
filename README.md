# auditor

Compares a pathfinding estimate with the true remaining costs on small instances.
