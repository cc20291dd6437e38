.buttons { justify-content: end }
